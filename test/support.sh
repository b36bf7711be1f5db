# What the scripts in test/ and slow/ share. Each reads this from the package's folder.

package=$(pwd)
work=$(mktemp -d)
trap 'rm -r "$work"' EXIT

# Takes a benchmark's name, and builds it in $work.
build() { stet build "bench/$1.stet" -o "$work/$1"; }

# Takes a benchmark's report and one of answer, ms and mb. Prints each line's name and that figure.
figures() {
  awk -v label="$2=" '
    { for (i = 2; i <= NF; i++) if (index($i, label) == 1) print $1, substr($i, length(label) + 1) }
  ' "$1"
}

# Takes a report, a line's name and a figure's. Prints that figure, from the first such line.
figure() {
  figures "$1" "$3" | awk -v name="$2:" '$1 == name && !found++ { print $2 } END { exit !found }'
}

# Takes a report and a line's name. Fails if the memory rises by over a tenth after that line.
expect_steady_memory() {
  start=$(figure "$1" "$2" mb)
  figures "$1" mb | awk -v name="$2:" -v start="$start" '
    $1 == name { has_started = 1 }
    has_started && $2 > 1.1 * start { print $1, "memory rose from", start, "to", $2, "MB"; exit 1 }
  '
}

# Makes an empty program that adds the package, as a user would, and goes to its folder.
enter_new_program() {
  stet new "$work/user" tool empty
  cd "$work/user"
  stet add "$package" local/layouts
}
