// As test/full_store.stet, for the longest lists, with the memory that README.md says they need.
import ../test/full_store { withdraw_in_every_stage }

fn main() {
  withdraw_in_every_stage("256M", capacity: 2_000, crowds: [0, 100, 20_000])
}
