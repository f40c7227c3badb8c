// The command line of a script that can be given a longer run.

// The script's one argument, or `usual` if it wasn't given one.
pub fn count_argument(usual: Int) -> Int {
  [count] = Env.args() else return usual
  count.to_int() else panic("that isn't a number")
}
