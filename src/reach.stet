// Tells a place that this process can't reach from a real failure.
import io

// A path that came from a descriptor or a notice may be another user's, or outside this process's
// container.
pub fn is_out_of_reach(failure: io.Error) -> Bool {
  failure.reason is :missing | :not_folder | :denied
}
