// What the command prints for the programs in examples/.
import server/scenarios
import ../helpers { expect_report }

const shop: [u8] = embed "../../examples/shop.fx"
const shop_report: [u8] = embed "../../examples/shop.out"

test "the example in README.md" with scenarios {
  expect_report(
    "examples/shop.fx",
    shop.utf8_lossy().trim_end(),
    1,
    shop_report.utf8_lossy().trim_end(),
  )
}
