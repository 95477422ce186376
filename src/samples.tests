// Short ways to build the values that the core's tests need.
import ./amounts { LineQuantity, Money }
import ./work { Line }

pub fn line(code: Str, estimated: LineQuantity, built: LineQuantity, paid: Money = 0) -> Line {
  Line { code, description: "Work on {code}", unit: "EA", estimated, built, paid }
}
