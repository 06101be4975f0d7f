# What the scripts here share. Each one sources this file, and then tries the package from projects
# that have added it, in a temporary folder. This has no #! line, so it isn't run by itself.
set -e

package=$PWD
work=$(mktemp -d)
trap 'rm -rf "$work"' EXIT

# The program that the functions below write and build.
program=src/main.stet

shaft='guardband.Tolerance { lower: 9.95, upper: 10.05, unit: :mm }'
gauge='guardband.Gauge { uncertainty: 0.008 }'

tighten="guardband.tighten($shaft, $gauge, :fraction(1))"
tightened='lower limit 9.958 mm (spec 9.95, band 0.008)
upper limit 10.042 mm (spec 10.05, band 0.008)'

widen="guardband.widen_for_characterization($shaft, $gauge, 1)"
widened='lower limit 9.942 mm (spec 9.95, band -0.008) [CHARACTERIZATION ONLY]
upper limit 10.058 mm (spec 10.05, band -0.008) [CHARACTERIZATION ONLY]'

# Makes the project $1, goes there, and adds this package under each of the other arguments.
new_project() {
  mkdir -p "$work/$1/src"
  cd "$work/$1"
  shift
  cp "$package/package.stet" .
  for added in "$@"; do stet add "$package" "$added"; done
}

# Writes a program that runs the lines in $1, and then prints the `limits` that they set. It imports
# each of the other arguments.
write_program() {
  lines=$1
  shift
  mkdir -p "$(dirname "$program")"
  cat > "$program" <<END
$(printf 'import %s\n' "$@")

fn main() {
  $lines
  Console.print("{limits}")
}
END
}

# Expects the program to build, and to print $1.
expect_output() {
  stet build "$program" -o tmp/main
  tmp/main > printed
  printf '%s\n' "$1" | diff - printed
}

# Expects the program not to build, with an error that matches the pattern in $1.
expect_build_error() {
  if stet build "$program" -o tmp/main > build.log 2>&1; then
    echo "This shouldn't have built:"
    cat package.stet "$program"
    exit 1
  fi

  grep -E "error: $1" build.log || { cat build.log; exit 1; }
}

# Prints the first block of code in the language $2 that follows README.md's heading $1.
readme_block() {
  awk -v heading="$1" -v fence="\`\`\`$2" '
    is_inside && $0 == "```" { exit }
    is_inside { print }
    /^#+ / && substr($0, length($1) + 2) == heading { is_below = 1 }
    is_below && $0 == fence { is_inside = 1 }
    END { if (!is_inside) exit 1 }
  ' "$package/README.md"
}
