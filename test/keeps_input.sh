#!/bin/sh
# However the pipeline's file reaches $PROGRAM, and whatever name --out has for it, the file is kept
# and the command says why. Any other file is replaced. This runs in an empty folder.
set -eu

echo '{"jobs": [{"name": "build"}]}' > original
"$PROGRAM" original > drawn

for input in 'in' 'link' '< in' '< link' '- < in' '/dev/stdin < in'; do
  for out in in ./in "$PWD/in" link hard other; do
    rm -f in link hard other
    cp original in
    cp original other
    ln -s in link
    ln in hard

    code=0
    eval '"$PROGRAM" -o "$out"' "$input" 2> err || code=$?
    if [ "$out" = other ]; then
      [ "$code" = 0 ] && cmp -s other drawn && cmp -s in original && continue
    else
      [ "$code" = 2 ] && grep -q 'would overwrite' err && cmp -s "$out" original && continue
    fi

    echo "-o $out $input: exit code $code, and $out begins: $(head -c 20 "$out")"
    exit 1
  done
done
