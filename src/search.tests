import ./samples { hanger, numbers, random_model, whole_case }

fn evidence_for(model: Str) -> Evidence { find_evidence(Tableau(whole_case(model))) }

test "two cables share a hanging weight" {
  :equilibrium(found) = evidence_for(hanger) else panic("it should balance")
  expect found.taut == Forces { numerators: numbers([1, 1, -3, 4, 3, 4]), denominator: one }
  expect found.mechanisms.is_empty() and found.one_way_motions.is_empty()
}

test "a weight that's pushed up swings on one cable, and slackens the other" {
  :collapse(found) = evidence_for("{hanger}\nload C 0 9") else panic("it should fall")
  expect found.motion == numbers([0, 0, 0, 0, -4, 3])
  expect "{found.pushing.at(0)} {found.pushing.at(1)}" == "-1/8 -1/8"
}

test "the evidence passes the exact checks" (seed: u64) {
  case = whole_case(random_model(seed))
  match find_evidence(Tableau(case)) {
    :collapse(Collapse { motion, .. }) => {
      expect case.check_free(motion) and is_positive(case.equations.loads.dot(motion))
    }
    :equilibrium(found) => {
      expect case.check_held_by(found.taut)
      expect (found.mechanisms + found.one_way_motions).all(motion => case.check_free(motion))
    }
  }
}
