// Why looking up a candidate's three corners finds just the four-hole candidates that have them.
part of damaged

spec fn has_trio(outline: Outline, key: Trio) -> Bool {
  opaque
  Outline { a: some(a), b, c, d } = outline else return false
  key == trio(b, c, d) or key == trio(a, c, d) or key == trio(a, b, d) or key == trio(a, b, c)
}

spec fn are_most_posts(most_posts: Map<Trio, Size>, whole: [Candidate]) -> Bool {
  every key: Trio {
    if most_posts.get(key) is some(most) {
      (any found in whole { has_trio(found.outline, key) and found.posts.size == most })
        and every found in whole { not has_trio(found.outline, key) or found.posts.size <= most }
    } else {
      every found in whole { not has_trio(found.outline, key) }
    }
  }
}

proof fn trios_find_the_rivals(
  holes: [Hole],
  limits: Limits,
  whole: [Candidate],
  most_posts: Map<Trio, Size>,
  found: Candidate,
) {
  require are_most_posts(most_posts, whole), found.outline.meets(holes, limits)
  claim has_most_posts(found, most_posts) == outnumbers_whole_ones(found, whole)

  Outline { b, c, d, .. } = found.outline
  prove b != c and b != d and c != d
  prove every other: Outline {
    has_trio(other, trio(b, c, d))
      == (other.a is not none and other.has_last_three_of(found.outline))
  }
}
