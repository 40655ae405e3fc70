// The ways that a program can misuse the interface.
pub table Misuse | description: Str {
  leak           | "lost a buffer"
  double_return  | "returned a buffer that it no longer held"
  late_read      | "read a buffer that it no longer held"
  double_post    | "posted a request on a connection that already had one"
  unknown_group  | "posted a request that named an unknown group"
}
