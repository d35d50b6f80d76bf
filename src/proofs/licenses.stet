part of licenses

proof fn keys_decide_sharing(a: Outline, b: Outline) {
  claim (terms_key(a) == terms_key(b)) == (a.terms == b.terms)

  if terms_key(a) != terms_key(b) { return }
  prove every at in 0..a.terms.size { a.terms[at] == b.terms[at] } by {
    prove a.terms[at].lists.size == 0 and b.terms[at].lists.size == 0
    prove terms_key(a)[at] == terms_key(b)[at]
  }
}
