import ./royalties { assess }
import ./samples { camera, flat_license, sold }

fn us_pool() -> License {
  License { ..flat_license("P", ["x"], 0.05), is_pool: true, territory: :countries(["US"]) }
}

fn totals(design: Design) -> List<(Name, Units, Amount)> {
  assess(design).accounts.map(each => (each.license, each.devices, each.total))
}

test "accounts are in the licenses' order, and count the markets where each is charged" {
  licenses = [flat_license("A", ["x"], 0.10), us_pool(), flat_license("B", ["y"], 1)]
  expect totals(camera(licenses, [sold("US", 300), sold("IN", 100)]))
    == [("A", 100, 10), ("P", 300, 15), ("B", 400, 400)]
}

test "a charge of nothing opens an account, and a charge on no devices doesn't" {
  licenses = [flat_license("Free", ["x"], 0), us_pool(), flat_license("Unused", ["z"], 1)]
  expect totals(camera(licenses, [sold("US", 0), sold("IN", 100)])) == [("Free", 100, 0)]
}
