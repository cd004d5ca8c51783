// Checks that one client can't fill the disk. slow/disk_one_client.stet keeps that up for longer.
import ./support/disk { check_one_client }

fn main() { check_one_client(10s) }
