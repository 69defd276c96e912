#!/bin/sh
# Runs the built program, $PROGRAM, with its real Python sandbox. It starts in an empty folder.
set -eu

echo 'alphabet: a n ng u' > settings
cat > words.lift <<'END'
<lift version="0.13">
  <entry><lexical-unit><form lang="qaa"><text>nga</text></form></lexical-unit></entry>
  <entry><lexical-unit><form lang="qaa"><text>nu</text></form></lexical-unit></entry>
</lift>
END
"$PROGRAM" words.lift --settings settings --out book.html
test "$(sed -n 's|^<p id=[^>]*><b>\([a-z]*\)</b>.*|\1|p' book.html | tr '\n' ' ')" = 'nu nga '

# A LIFT file can't pull another file into the book.
cat > outside.lift <<'END'
<!DOCTYPE lift [<!ENTITY x SYSTEM "settings">]>
<lift><entry><lexical-unit><form lang="qaa"><text>&x;</text></form></lexical-unit></entry></lift>
END
code=0
"$PROGRAM" outside.lift --settings settings --out outside.html 2> err || code=$?
test "$code" = 1
grep -q 'undefined entity' err
test ! -e outside.html
