# Shares a claim's amount among its repairs. The first gets the cents that are left over.
BEGIN { FS = "," }
{
  count = split($5, repairs, ";")
  share = int($3 / count)
  for (i = 1; i <= count; i++) {
    printf "%s,%s,%d\n", $1, repairs[i], share + (i == 1 ? $3 - share * count : 0)
  }
}
