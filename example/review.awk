# Approves a claim whose only trouble is its size.
BEGIN { FS = "," }
$6 == "large" { print $0 ",approved"; next }
              { print > "/dev/fd/3" }
