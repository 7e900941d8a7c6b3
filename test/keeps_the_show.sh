#!/usr/bin/env bash
# However the show reaches the built program, $PROGRAM, and whatever name --out has for it, the show
# survives, and so does another show. Any other file is replaced, even one of the same size.
set -u

cat > original <<'END'
supply plug watts=1.5
hook left at=0,2,0
hook right at=4,2,0
string eaves hooks=left,right supply=plug bulbs=3 watts=0.765
END
tr 3 4 < original > second

routes=(
  'lights show'
  'lights link'
  'lights - < show'
  'lights - <> show'
  'lights /dev/stdin < show'
  'cat show | lights -'
  'cat show | lights /dev/stdin'
  'lights <(cat show)'
)

lights() { "$PROGRAM" "$command" "$1" --out "$out" 2> err; }

status=0
for command in svg table power bulbs; do
  "$PROGRAM" "$command" original > expected
  for route in "${routes[@]}"; do
    for out in show ./show link hard another other new; do
      rm -f show link hard new
      cp original show && ln -s show link && ln show hard
      cp second another && tr s S < show > other
      eval "$route"
      code=$?
      case $out in
        other | new) [ $code = 0 ] && cmp -s expected $out ;;
        another) [ $code = 2 ] && cmp -s second $out ;;
        *) [ $code = 2 ] && cmp -s original $out ;;
      esac && cmp -s original show && continue
      echo "$command, by $route, to $out: exit code $code. $(cat err)"
      status=1
    done
  done
done

exit $status
