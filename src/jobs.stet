// Tells a wrapper's command apart from the jobs that its script started before becoming it.
//
// After `job & exec nestlock ...`, the wrapper is the job's parent. But it never waits for the job,
// which is outside its hold. It shows that by a mark on the job's /proc/PID/stat.
import error
import ./descriptors { Descriptors }
import ./marks
import ./own_children { OwnChildren }
import ./processes

// Marks the children that this process has so far, until it exits.
pub fn disown_all() {
  if not OwnChildren.exist() { return }

  own = processes.own_stat()
  for job in processes.children(own) {
    is_marked = Descriptors.mark_file("/proc/{job}/stat", marks.disowned_by(own.pid))
    if not is_marked and processes.living(job) is not none {
      fail error.other("process {job} can't be marked as outside the hold")
    }
  }
}

// Ask only after seeing the parent's hold. A wrapper has its marks from before that until it exits.
pub fn is_disowned(child: Int, parent: Int) -> Bool {
  Descriptors.is_marked("/proc/{child}/stat", marks.disowned_by(parent))
    or processes.is_exiting(parent)
}
