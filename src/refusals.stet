// What a caller is told when a contract has no report or forecast, or a change would leave it none.
import error

pub fn no_winner() -> error.Error {
  error.conflict("The winning bid hasn't been entered.", code: "no_winner")
}

pub fn too_large(code: Str) -> error.Error {
  at_line(error.conflict("would have too large a quantity or cost"), code)
}

pub fn bad_total_quantity(code: Str) -> error.Error {
  at_line(error.conflict("would have a total quantity below 0 or over a billion"), code)
}

fn at_line(take problem: error.Error, code: Str) -> error.Error {
  error.with_field(problem, "line {code}")
}
