// Why rules can be made, and dropped, one run at a time.

part of expansion

proof fn kept_join<D: Dialect>(dialect: D, a: [Combination<D>], b: [Combination<D>]) {
  claim identical(kept(dialect, a + b), kept(dialect, a) + kept(dialect, b))
}

proof fn nothing_is_kept<D: Dialect>(dialect: D, section: Section<D>) {
  require section.declarations.size == 0
  claim kept(dialect, section.combinations()).size == 0

  prove every each in section.combinations() { each.declarations.size == 0 }
}

proof fn dropping_only_shrinks<D: Dialect>(dialect: D, all: [Combination<D>]) {
  claim size_of(kept(dialect, all)) <= size_of(all)

  last = all.size - 1
  if last >= 0 {
    dropping_only_shrinks(dialect, all[..last])
    kept_join(dialect, all[..last], [all[last]])
  }
}
