// Runs the check in test/disk_one_client.stet for 150 seconds. After `stet build`, run:
//
//     DATA=$(mktemp -d) PROGRAM=tmp/main URL=http://127.0.0.1:8080 \
//       stet run slow/disk_one_client.stet
import ../test/support/disk { check_one_client }

fn main() { check_one_client(150s) }
