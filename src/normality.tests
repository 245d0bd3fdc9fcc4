import ./cosets { left_coset, representatives, right_coset }
import ./samples { Sample }

// The elements of S3 are e, a, b, a², ab and ba. H₁ is {e, b}, and H₄ is {e, a, a²}.
expect find_witness(Sample.s3.lattice(), 1) == Witness { x: 1, h: 2 }
expect find_witness(Sample.s3.lattice(), 4) is none

// The answer to "Is H normal?" lists those cosets, and then points to this one.
test "a witness's x starts the first left coset that differs from the right one" {
  lattice = each(Sample.all).lattice()
  group = lattice.group
  for id in lattice.ids() {
    members = lattice.members(id)
    expect find_witness(lattice, id)?.x
      == representatives(group, members, group.elements())
        .first_where(x => left_coset(group, x, members) != right_coset(group, members, x))
  }
}
