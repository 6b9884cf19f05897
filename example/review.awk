# Approves a claim whose only trouble is its size, and has it paid straight to the repair shop.
BEGIN { FS = OFS = "," }
$7 == "large" { $4 = "Main Street Auto"; print $0 ",approved"; next }
              { print > "/dev/fd/3" }
