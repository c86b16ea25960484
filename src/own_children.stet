// Asked in C, since the only other way to tell is to read about every process in /proc.
pub port OwnChildren {
  // Whether this process has any children, including those from before its exec.
  exist() readonly -> Bool
}
