#!/bin/sh
# Runs the built program, $PROGRAM, on histories far longer than any real one, and with a full disk.
set -eu

cat > policy.json <<'END'
{"countries": ["France"], "concerns": [{"name": "War", "period": "1933..1945"}]}
END

# Writes a dossier of 2,000 undated sales in reverse order, leaving out the one numbered $1. If $2 is
# "lent", each buyer borrows the work first. If it's "clash", the last buyer has an inventory of 1931,
# and the artist lends the work in 1938. If it's "settled", every owner was persecuted, and each sale but
# number 1400 has a settlement. If it's "hearsay", only the last sale is documented, and that was in 1890.
# If it's "exhibited", the last sale was in 1890 too, and its buyer lends the work in 1924. Hearsay says that they
# lent it 1,000 more times by that year.
dossier() {
  awk -v missing="$1" -v route="${2:-}" 'BEGIN {
    n = 2000
    print "{\"artwork\": {\"title\": \"T\", \"artist\": \"p0\", \"made\": \"1500\", \"country\": \"France\"},"
    printf "\"offer\": {\"seller\": \"p%d\", \"date\": \"2020-01-01\", \"country\": \"France\"},\n", n
    print "\"sources\": [{\"id\": \"s\", \"kind\": \"bill_of_sale\", \"citation\": \"Ledger\"},"
    print "{\"id\": \"a\", \"kind\": \"settlement_agreement\", \"citation\": \"Terms\"},"
    print "{\"id\": \"i\", \"kind\": \"collection_inventory\", \"citation\": \"List\"},"
    print "{\"id\": \"r\", \"kind\": \"custody_register\", \"citation\": \"Register\"}], \"parties\": ["
    for (i = 0; i <= n; i++)
      printf "%s{\"id\": \"p%d\", \"name\": \"Owner %d\", \"role\": \"collector\"%s}\n", i ? "," : "", i, i, route == "settled" ? ", \"persecuted\": [\"War\"]" : ""
    print ",{\"id\": \"m\", \"name\": \"Museum\", \"role\": \"institution\"}"
    print "], \"accounts\": ["
    for (i = n; i >= 1; i--) if (i != missing)
      printf "%s{\"event\": \"e%d\", \"kind\": \"sale\", \"from\": \"p%d\", \"to\": \"p%d\", \"date\": \"%s\", \"sources\": [%s]}\n", i < n ? "," : "", i, i - 1, i,
        (route == "hearsay" || route == "exhibited") && i == n ? "1890" : "unknown", route == "hearsay" && i < n ? "" : "\"s\""
    if (route == "lent") for (i = 1; i <= n; i++)
      printf ",{\"event\": \"l%d\", \"kind\": \"loan\", \"from\": \"p%d\", \"to\": \"p%d\", \"sources\": [\"r\"]}\n", i, i - 1, i
    if (route == "exhibited") for (i = 0; i <= n / 2; i++) {
      to = i ? "p" i : "m"
      told = i ? "\"date\": \"before 1924\"" : "\"date\": \"1924\", \"sources\": [\"r\"]"
      printf ",{\"event\": \"l%d\", \"kind\": \"loan\", \"from\": \"p%d\", \"to\": \"%s\", %s}\n", i, n, to, told
      printf ",{\"event\": \"r%d\", \"kind\": \"returned\", \"from\": \"%s\", \"to\": \"p%d\", %s}\n", i, to, n, told
    }
    if (route == "settled") for (i = 1; i <= n; i++) if (i != 1400)
      printf ",{\"event\": \"d%d\", \"kind\": \"settlement\", \"party\": \"p%d\", \"resolves\": \"e%d\", \"date\": \"2004\", \"sources\": [\"a\"]}\n", i, i - 1, i
    if (route == "clash") {
      printf ",{\"event\": \"listed\", \"kind\": \"owned\", \"party\": \"p%d\", \"date\": \"1931\", \"sources\": [\"i\"]}\n", n
      print ",{\"event\": \"out\", \"kind\": \"loan\", \"from\": \"p0\", \"to\": \"m\", \"date\": \"1938\", \"sources\": [\"r\"]}"
      print ",{\"event\": \"back\", \"kind\": \"returned\", \"from\": \"m\", \"to\": \"p0\", \"date\": \"1938\", \"sources\": [\"r\"]}"
    }
    print "]}"
  }'
}

expect_line() {
  grep -qF -- "$1" out || { echo "expected '$1', but got: $(head out)"; exit 1; }
}

dossier 0 > whole.json
"$PROGRAM" policy.json whole.json > out
expect_line 'Recommendation: PROCEED'

dossier 700 > broken.json
"$PROGRAM" policy.json broken.json > out
expect_line 'Recommendation: ESCALATE'
expect_line 'how ownership passed from Owner 699 to Owner 700.'

dossier 0 lent > whole.json
"$PROGRAM" policy.json whole.json > out
expect_line 'Recommendation: PROCEED'

dossier 700 lent > broken.json
"$PROGRAM" policy.json broken.json > out
expect_line 'Gap in ownership, 1500-01-01 to 2020-01-01 (escalate)'

dossier 0 clash > clash.json
"$PROGRAM" policy.json clash.json > out
expect_line 'Conflicting accounts, 1500-01-01 to 2020-01-01 (escalate)'
expect_line 'would have to be both early and late.'

dossier 0 settled > settled.json
"$PROGRAM" policy.json settled.json > out
expect_line '1. Presumed forced sale, 1500-01-01 to 2020-01-01 (escalate)'
expect_line 'Owner 1399 could have parted with the work in "e1400"'
expect_line '1999. Presumed forced sale, 1500-01-01 to 2020-01-01'

dossier 0 hearsay > hearsay.json
"$PROGRAM" policy.json hearsay.json > out
expect_line 'Recommendation: RESEARCH'
expect_line '1. Gap in ownership, 1500-01-01 to 1890-12-31 (research)'

dossier 0 exhibited > exhibited.json
"$PROGRAM" policy.json exhibited.json > out
expect_line 'Recommendation: ESCALATE'
expect_line '1. Undocumented change of custody, 1890-01-01 to 2020-01-01 (escalate)'

# The artist is said to have lent the work to one museum 1,000 times, and has a receipt for each return.
awk 'BEGIN {
  print "{\"artwork\": {\"title\": \"T\", \"artist\": \"p\", \"made\": \"1800\", \"country\": \"France\"},"
  print "\"offer\": {\"seller\": \"p\", \"date\": \"2020-01-01\", \"country\": \"France\"},"
  print "\"parties\": [{\"id\": \"p\", \"name\": \"Artist\", \"role\": \"artist\"},"
  print "{\"id\": \"m\", \"name\": \"Museum\", \"role\": \"institution\"}],"
  print "\"sources\": [{\"id\": \"r\", \"kind\": \"receipt\", \"citation\": \"Receipts\"}], \"accounts\": ["
  for (i = 0; i < 1000; i++) {
    printf "%s{\"event\": \"l%d\", \"kind\": \"loan\", \"from\": \"p\", \"to\": \"m\"}\n", i ? "," : "", i
    printf ",{\"event\": \"r%d\", \"kind\": \"returned\", \"from\": \"m\", \"to\": \"p\", \"date\": \"%d-%02d\", \"sources\": [\"r\"]}\n", i, 1830 + i / 10, 1 + i % 10
  }
  print "]}"
}' > receipts.json
"$PROGRAM" policy.json receipts.json > out
expect_line 'Recommendation: RESEARCH'
expect_line 'to 1929-10-31 (research)'

# Writes a dossier whose one sale cites the first of 50,000 editions. $1 ends the last edition's entry.
editions() {
  awk -v ending="$1" 'BEGIN {
    n = 50000
    print "{\"artwork\": {\"title\": \"T\", \"made\": \"1900\"},"
    print "\"offer\": {\"seller\": \"p\", \"date\": \"2020-01-01\", \"country\": \"France\"},"
    print "\"parties\": [{\"id\": \"p\", \"name\": \"Owner\", \"role\": \"collector\"}],"
    print "\"accounts\": [{\"event\": \"e\", \"kind\": \"sale\", \"to\": \"p\", \"sources\": [\"s1\"]}], \"sources\": ["
    for (i = 1; i <= n; i++)
      printf "{\"id\": \"s%d\", \"kind\": \"publication\", \"citation\": \"Edition %d\"%s\n", i, i,
        i < n ? ", \"replaced_by\": \"s" (i + 1) "\"}," : ending "}]}"
  }'
}

editions '' > editions.json
"$PROGRAM" policy.json editions.json > out
expect_line 'Edition 50000 (publication)'

editions ', "replaced_by": "s25000"' > circle.json
"$PROGRAM" policy.json circle.json 2> out || echo "exit code $?." >> out
expect_line 'sources[24999].replaced_by: "s25001" leads back to "s25000"'
expect_line 'exit code 1.'

# Not every system has a device that's always full.
if [ -c /dev/full ]; then
  examples=$(dirname "$0")/../examples
  "$PROGRAM" "$examples/policy.json" "$examples/harbour.json" > /dev/full 2> out || echo "exit code $?." >> out
  expect_line 'the report is incomplete'
  expect_line 'exit code 3.'
fi
