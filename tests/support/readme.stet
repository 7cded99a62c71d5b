// Reads the native figure from README.md's table of memory, so that the tests hold the package to
// what its users are told. The shell scripts in test/ read the other figures themselves.

const page: [u8] = embed "../../README.md"

// A native call may take this many times its `max_size`.
pub const native_memory_multiple = multiple_for("Native")

fn multiple_for(target: Str) -> Int {
  (_, row) = page.cut_bytes("\n| {target} | ")
  (figure, _) = (row else panic("README.md has no row for {target}")).cut_bytes(" times ")
  figure.to_int() else panic("README.md's first row for {target} isn't a multiple of `max_size`")
}
