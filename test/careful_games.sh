#!/usr/bin/env bash
# A game that adds this package, and mustn't panic or hang, can be released.

source test/game.bash

small_game() {
  cat <<END
import game/samebytes { Table }

fn main() {
  var units = Table<8, 16>.new(100)
$(printf '  %s\n' "$@")
}
END
}

writer=$(small_game 'var space = [u8(0); 4]' '_ = units.write_part(0, 4, edit space)')
release "writing a part" "must not panic" "$writer"
for line in "must not panic" "must terminate"; do
  release "loading a part" "$line" "$(small_game 'units.load_part(0, 4, [u8(0); 4])')"
done

release "removing from a new table" "$both_lines" "$(small_game '_ = units.remove([1; 8])')"

# Prints the first block of this kind in README.md's section on recovery.
recovery_block() {
  awk -v fence="\`\`\`$1" '
    /^## Bringing a peer back into step/ { is_in_section = 1 }
    is_in_block && /^```/ { exit }
    is_in_block { print }
    is_in_section && $0 == fence { is_in_block = 1 }
  ' "$package/README.md"
}

for lines in "$both_lines" "must only panic explicitly"; do
  release "README.md's recovery example" "$lines" "$(recovery_block stet)"
  if [ -e out/main ]; then out/main | diff <(recovery_block text) -; fi
done

finish
