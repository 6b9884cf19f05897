# Passes a claim on an active policy, unless it's for over $10,000.
BEGIN { FS = "," }
$5 != "active" { print $0 ",policy not active" > "/dev/fd/3"; next }
$3 > 1000000   { print $0 ",large" > "/dev/fd/3"; next }
               { print }
