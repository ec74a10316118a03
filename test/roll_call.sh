#!/bin/sh
# A roll call that can't find a first wave answers about as fast when other servers come and go.
set -eu

# The canary serves all 30 kinds. Each word is one of the 180 other servers, with a letter for each
# of its 6 kinds: a to z are k0 to k25, and A to D are k26 to k29.
#
# The test needs a fleet in which no 5 of those reach every kind, and it takes a long search to show
# that. These were drawn at random, and are known to be such a fleet. They're written out because
# another draw might have a first wave, and awk's random numbers differ from one awk to the next.
servers='
esBzyc idpyoB umzgdp aCAmnt yDawoi xzhsdk aDCurB Cmvgnx aqhyop rhlCvA yojanr DudfCx BjdxkA wqnCvg
jDspqm sBbphx zmnvfl rCwyvx lcovqd yfqAml pxaDbj wBtsAm ufCqha ygrBhm qlBsCo Divrtx amzAxq zeqyrg
nbplsr gqnplB larBtz kotazh ufrsCc zrDAib AvcBao ayCihA dztflj cfCiqB viuwjo wkpBda jmknzg idDxqg
tnAahB mebxfo wqvnrh uzwqoh quamvs zkvunb xjegbC cBDjAx fnsiea rCBbsg Csofyw tqbmgl dgsvnB gpdvmj
qpaktm Cjafgk zsDekn givdmr lCAvrp yrhcxb cefBrg iyktqD lkCdjh Btywpe srydkb ncmzeA kdtszm csrhCD
iljsrd oCidzb AjatvB cndAzb ghzsnf dofvhB xBdnmr DAjriw pkdguC baCzjx tkomCA cDktod igztyr Bwpvli
frgjBh lcAiCy ocusBk hmjbkf kzBsjh kdrtsA chCazB mcirCx cauCjy zlpBed qyzkcD vfCyez ABkjdw qAtjeg
erxbyk ACtzvr Axwgfj nrfbwv hiycvo znriBo Broamk fipazu Dnsabw lseCBz iADmsC ftchpa fqkCuo Dvuxhz
kpvChw nkrtxu iuhbcy qulfDy zCgjAw jBrlfw wxotcd Ctqsmf eingsx yzbpvm wulmqf rxbqci udixce ytAvBw
coBhmn mfkoet Dpgdnt rndvji hmxrag qosaAu thAigf jergiD syiAvo zBDfrl pnBdyg sCmgjd Czadsx arjvyx
uecqls zjnqvl yqkado woljrm kzxvsp dumBgr aiutxz Axqgot Aqnxwj wfotvq glqavm snmktD xwDcpB huCjBa
nxueBy Dmzify cAytal Dizwnv rjeoip foqbiB dxsncl cvoafq wfDcmu witjgq ghkicz wAqvlo qrxbfj uxwAri
ltxhmr mfpzit kwhitC hBvatm knyhzi gcuxfs osxeti oqfeyA Cwoljy mhdwgA vjcdhm kpdfbz
'

echo $servers | awk '{
  printf "{\"release\": \"4.1\", \"policy\": {\"max_wave\": 5, \"max_absent\": 10}, \"clients\": ["
  for (k = 0; k < 30; k++) printf "%s{\"name\": \"k%d\", \"evidence\": 100}", k ? "," : "", k
  printf "], \"servers\": [{\"name\": \"canary\", \"traffic\": {"
  for (k = 0; k < 30; k++) printf "%s\"k%d\": 5", k ? "," : "", k
  printf "}}"
  for (s = 1; s <= NF; s++) {
    printf ", {\"name\": \"s%d\", \"traffic\": {", s - 1
    for (i = 1; i <= 6; i++) {
      k = index("abcdefghijklmnopqrstuvwxyzABCD", substr($s, i, 1)) - 1
      printf "%s\"k%d\": 10", (i > 1 ? "," : ""), k
    }
    printf "}}"
  }
  print "]}"
}' > fleet.json
echo '{"name": "4.2"}' > sound.json

# Runs with the canary dead, and with these other outages and fields of the trouble file.
expect_no_first_wave() {
  echo "{\"outages\": [{\"node\": \"canary\", \"at_second\": 0}$2]${3:-}}" > trouble.json
  code=0
  timeout "$limit" "$PROGRAM" run fleet.json sound.json --trouble trouble.json > out || code=$?
  if [ "$code" = 124 ]; then echo "$1: no answer within $limit s"; exit 1; fi
  test "$code" = 1
  grep -q '^- No safe first wave is left without canary' out
}

# Takes down $1 servers, each for the times that two expressions of its number, s, give.
outages() {
  for s in $(seq 0 $(($1 - 1))); do
    printf ', {"node": "s%d", "at_second": %d, "seconds": %d}' "$s" $(($2)) $(($3))
  done
}

# The other runs get four times as long as this one, and a few seconds for a busy machine.
limit=60
start=$(date +%s%N)
expect_no_first_wave 'no other trouble' ''
limit=$((4 * ($(date +%s%N) - start) / 1000000000 + 4))

expect_no_first_wave 'one after another' "$(outages 160 '10 + 10 * s' 90)"
grep -q '^0:30:00  The wait for the old servers is out of time' out

# At no poll is the canary the only one that's absent.
expect_no_first_wave 'some down from the start' \
  "$(outages 180 's < 9 ? 0 : 10 * (s - 8)' 's < 9 ? 10 * (s + 1) : 90')"

crashes=', "crashes": {"per_hour": 1, "max_seconds": 90}'
expect_no_first_wave 'crashes' '' "$crashes"
expect_no_first_wave 'crashes, and others dead' "$(outages 3 0 9000)" "$crashes"
expect_no_first_wave 'lost messages' '' ', "network": {"loss_percent": 45}'
