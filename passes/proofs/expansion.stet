// Why rules can be made, and dropped, one run at a time.

part of expansion

proof fn nothing_is_kept<D: Dialect>(dialect: D, section: Section<D>) {
  require section.declarations.size == 0
  claim kept(dialect, section.combinations()).size == 0
}
