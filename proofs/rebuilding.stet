// Lemmas about the works that new buildings bring.

part of waterfront

proof fn same_works_are_begun(start: [Site], end: [Site], other_start: [Site], other_end: [Site]) {
  require end.size == start.size, other_start.size == start.size, other_end.size == start.size
  require every parcel, site in start {
    work_begun(site, end[parcel]) == work_begun(other_start[parcel], other_end[parcel])
  }

  claim works_begun(start, end) == works_begun(other_start, other_end)

  last = start.size - 1
  if last >= 0 {
    same_works_are_begun(start[..last], end[..last], other_start[..last], other_end[..last])
  }
}
