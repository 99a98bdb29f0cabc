# What the scripts here share. With no #! line, it isn't run as a test itself.
project=$(dirname "$0")/..

fail() { echo "$1"; exit 1; }

# Whether the file $1 has the text $2, wherever its rows break.
has_text() { tr -s ' \n' ' ' < "$1" | grep -qF -- "$2"; }

# Prints every word that she knows, apart from the first one that she loses.
all_but_thimble() {
  cat "$project"/src/words/*.txt | grep '^[a-z]' | sed 's,[ /].*,,' | grep -vx thimble
}
