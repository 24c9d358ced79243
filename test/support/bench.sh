# What the scripts in test/ share. Each sources this, builds a program and then checks its jobs.
set -eu

folder=$(mktemp -d)
trap 'rm -r "$folder"' EXIT

# build PROGRAM
build() {
  stet build "bench/$1.stet" -o "$folder/bench"
}

# run CORES [JOB...]
run() {
  cores=$1
  shift
  STET_CORES=$cores timeout 120 "$folder/bench" "$@"
}

# gives CORES JOB ANSWER...
#
# Checks that the job's line has each word of the answer.
gives() {
  run "$1" "$2" > "$folder/lines"
  shift
  has_answer "$@"
}

# takes CORES JOB MOST UNIT [ANSWER...]
#
# Checks the answer too, and that the job takes at most MOST times the unit, which is `seconds` or
# another job. A busy machine gets three tries, and each job's best time counts.
takes() {
  cores=$1 job=$2 most=$3 unit=$4
  shift 4
  jobs=$job
  if [ "$unit" != seconds ]; then jobs="$job $unit"; fi

  : > "$folder/times"
  for _ in 1 2 3; do
    run "$cores" $jobs > "$folder/lines"
    has_answer "$job" "$@"
    cat "$folder/lines" >> "$folder/times"
    if awk -v job="$job" -v most="$most" -v unit="$unit" '
      BEGIN { best["seconds"] = 1 }
      !($1 in best) || $2 < best[$1] { best[$1] = $2 }
      END { exit best[job] > most * best[unit] }
    ' "$folder/times"; then
      return 0
    fi
  done

  fail "$job took longer than $most times $unit"
}

# has_answer JOB [ANSWER...]
has_answer() {
  cat "$folder/lines"
  line=$(grep "^$1 " "$folder/lines") || fail "$1 didn't run"
  for word in "$@"; do
    case " $line " in
      *" $word "*) ;;
      *) fail "$1 should give $word" ;;
    esac
  done
}

fail() {
  echo "$1" >&2
  exit 1
}
