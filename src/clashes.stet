// Refuses a run in which one file would have two jobs.
import io
import system { FileKind }
import ./options { Options }

// The user named one file for two jobs.
pub data SameFile {}

pub fn check(options: Options) {
  outputs = options.output_files()
  for output in outputs { refuse_folder_name(output) }

  // Nothing is written to the picture's file or pipe. If that's standard input, it may still be a
  // terminal or a socket that's also used for output.
  picture = options.picture.path() else stream_if("/dev/stdin", [:file, :pipe])
  for output in outputs { keep_apart(picture, output) }
  keep_apart(picture, stream_if("/dev/stdout", [:file, :pipe]))

  // No output goes into standard input's pipe, even if the picture comes from elsewhere. It would
  // reach nobody, and block once that's full.
  input_pipe = stream_if("/dev/stdin", [:pipe])
  for output in outputs { keep_apart(input_pipe, output) }

  // No output replaces another, or the table's file.
  table_file = stream_if("/dev/stdout", [:file])
  for i, output in outputs {
    for earlier in outputs[..i] { keep_apart(earlier, output) }
    if not is_printed(output) { keep_apart(table_file, output) }
  }
}

// Returns the path of a standard stream, if it leads to one of these kinds of file.
pub fn stream_if(stream: Path, kinds: [FileKind]) -> Path? {
  if io.stat(stream) is some(stat) and kinds.has(stat.kind) { stream } else { none }
}

// Such an output is printed ahead of the table, and so doesn't replace its file.
fn is_printed(output: Path) -> Bool { output.display() is "/dev/stdout" | "/dev/fd/1" }

// A name that ends in a slash can only be a folder's. Some calls on files drop the slash and others
// don't, so the file that's compared with the others might not be the one that's saved.
fn refuse_folder_name(output: Path) {
  if output.display().ends_with("/") { fail io.error(output, :invalid) }
}

fn keep_apart(first: Path?, second: Path?) {
  (some(earlier), some(file)) = (first, second) else return

  // Full paths are compared only for files that don't exist yet, since a pipe may not have one.
  is_same = match (io.stat(file), io.stat(earlier)) {
    (some(a), some(b)) => a.is_same_file(b)
    (none, none) => io.is_within(file, earlier)
    else => false
  }

  if is_same { fail SameFile {} }
}
