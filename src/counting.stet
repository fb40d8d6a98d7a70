// For claims that say how many times something is in a list.
pub spec fn once_if(condition: Bool) -> Int {
  if condition { 1 } else { 0 }
}
