// Why an itinerary that shows the planner's route keeps the promises.
part of promises

pub proof fn follow_from_planner(
  shown: Itinerary,
  db: State,
  courses: Syllabus,
  saved: Client,
  required: [Text],
  today: Date,
) {
  require lookup.is_syllabus_of(courses, db)
  require shown.shows(planner.plan(courses, required, saved.as_learner(courses, today)), today)
  claim are_kept(shown, db, saved, required, today)

  learner = saved.as_learner(courses, today)
  steps = planner.plan(courses, required, learner).steps
  legs = shown.legs

  permutation_distinct(legs.map(leg => leg.id), steps.map(step => step.course.id), id => id)
  prove charges_each_course_once(shown)

  // The planner's claims are about steps and a learner, so these restate them of the saved rows.
  prove every step in steps { db.qualifications.row(step.course.id) == step.course.details }
  prove every step in steps { lacks(saved, step.course.id, db) }
  prove waits_for_prerequisites(legs, db)
  prove every id: Text {
    legs.any(leg => needs(leg.id, id, db))
      == steps.any(step => step.course.details.prerequisites.has(id))
  }

  prove has_only_what_is_needed(legs, db, required)
  prove every id: Text {
    if is_needed(id, legs, db, required) and lacks(saved, id, db) { legs.any(leg => leg.id == id) }
  } by {
    if db.qualifications.row(id) is some(details) { prove steps.any(step => step.course.id == id) }
  }

  prove every leg in legs {
    has_right_terms(leg, db, saved)
      and can_be_attended(leg, saved, today)
      and waits_for_courses_taken(leg, db, saved)
      and misses_no_earlier_date(leg, legs, db, saved, today)
      and ignores_no_good_booking(leg, legs, db, saved)
  } by {
    if steps.first_where(it => leg.shows(it, today)) is some(step) {
      well_timed_leg(leg, step, steps, db, courses, saved, today)
      leg_after_prerequisites(leg, legs, step, steps, db, courses, saved, today)
    }
  }
}

proof fn well_timed_leg(
  leg: Leg,
  step: Step,
  steps: [Step],
  db: State,
  courses: Syllabus,
  saved: Client,
  today: Date,
) {
  require leg.shows(step, today), db.qualifications.row(leg.id) == step.course.details
  require planner.is_well_timed(step, steps, saved.as_learner(courses, today))
  claim has_right_terms(leg, db, saved)
  claim can_be_attended(leg, saved, today)
}

proof fn leg_after_prerequisites(
  leg: Leg,
  legs: [Leg],
  step: Step,
  steps: [Step],
  db: State,
  courses: Syllabus,
  saved: Client,
  today: Date,
) {
  require lookup.is_syllabus_of(courses, db)
  require leg.shows(step, today), db.qualifications.row(leg.id) == step.course.details
  require planner.is_well_timed(step, steps, saved.as_learner(courses, today))
  require every other in steps { legs.any(it => it.shows(other, today)) }

  // A course that's on the route has no equivalent among their holdings.
  require every other in steps { lacks(saved, other.course.id, db) }
  claim waits_for_courses_taken(leg, db, saved)
  claim misses_no_earlier_date(leg, legs, db, saved, today)
  claim ignores_no_good_booking(leg, legs, db, saved)

  // The planner waits for just the days that the promises do.
  finished = saved.as_learner(courses, today).finished
  prove every id: Text {
    every day: Date {
      (has_equivalent(saved, id, db) or was_over_before(day, id, saved))
        == every (other, end) in finished {
          if other == id { end < day }
        }
    }
  }
}
