#!/bin/sh
# No claim leans on a saved proof. `stet add` doesn't copy proofs/found/, so a user's machine has to
# find each proof again, and may miss one that only just passed here. This is a quick stand-in for
# slow/prove_deps.sh.

# The files for the longest searches have over 10 KB, and the others have about 400 bytes.
status=0
for file in proofs/found/*.found; do
  if [ -f "$file" ] && [ "$(wc -c < "$file")" -gt 1000 ]; then
    echo "$file is for a very long search. Shorten that with claims or steps, and delete the file."
    status=1
  fi
done

exit $status
