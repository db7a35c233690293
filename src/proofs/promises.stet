// Why an itinerary that shows the planner's route keeps the promises.
part of promises

pub proof fn follow_from_planner(
  shown: Itinerary,
  db: State,
  courses: Syllabus,
  saved: Client,
  required: [Text],
  today: Date,
) {
  require lookup.is_syllabus_of(courses, db)
  require shown.shows(
    planner.plan(courses, required, learners.of(db, courses, saved, today)),
    today,
  )
  require shown.legs.all(leg => leg.marks_clashes(learners.of(db, courses, saved, today).diary))
  claim are_kept(shown, db, saved, required, today)

  learner = learners.of(db, courses, saved, today)
  steps = planner.plan(courses, required, learner).steps
  legs = shown.legs

  permutation_distinct(legs.map(leg => leg.id), steps.map(step => step.course.id), id => id)
  prove charges_each_course_once(shown)

  // The planner's claims are about steps and a learner, so these restate them of the saved rows.
  prove every step in steps { db.qualifications.row(step.course.id) == step.course.details }
  prove every step in steps { lacks(saved, step.course.id, db) }
  prove waits_for_prerequisites(legs, db)
  prove every id: Text {
    legs.any(leg => needs(leg.id, id, db))
      == steps.any(step => step.course.details.prerequisites.has(id))
  }

  prove has_only_what_is_needed(legs, db, required)
  prove every id: Text {
    if is_needed(id, legs, db, required) and lacks(saved, id, db) { legs.any(leg => leg.id == id) }
  } by {
    if db.qualifications.row(id) is some(details) { prove steps.any(step => step.course.id == id) }
  }

  follow_from_diary(learner.diary, saved.bookings + saved.taken, db, saved)
  prove every leg in legs { marks_dates_that_clash(leg, db, saved) }

  prove every leg in legs {
    has_right_terms(leg, db, saved)
      and can_be_attended(leg, saved, today)
      and waits_for_courses_taken(leg, db, saved)
      and is_not_planned_to_clash(leg, legs, db, saved)
      and misses_no_earlier_date(leg, legs, db, saved, today)
      and ignores_no_good_booking(leg, legs, db, saved)
  } by {
    if steps.first_where(it => leg.shows(it, today)) is some(step) {
      well_timed_leg(leg, step, steps, db, courses, saved, today)
      leg_among_clashes(leg, legs, step, steps, db, courses, saved, today)
      leg_after_prerequisites(leg, legs, step, steps, db, courses, saved, today)
    }
  }
}

proof fn well_timed_leg(
  leg: Leg,
  step: Step,
  steps: [Step],
  db: State,
  courses: Syllabus,
  saved: Client,
  today: Date,
) {
  require lookup.is_syllabus_of(courses, db)
  require leg.shows(step, today), db.qualifications.row(leg.id) == step.course.details
  require planner.is_well_timed(step, steps, learners.of(db, courses, saved, today))
  claim has_right_terms(leg, db, saved)
  claim can_be_attended(leg, saved, today)
}

// A diary that's made from some of a client's places leaves room for just what those places do.
pub proof fn follow_from_diary(diary: Diary, places: [Booking], db: State, saved: Client) {
  require is_diary_of(diary, places, db, saved)
  claim every id: Text {
    every pace: Pace {
      every session: Session {
        diary.is_clear(id, pace, session) == fits_around(places, id, pace, session, db, saved)
      }
    }
  }
}

spec fn agrees_on_clashes(
  leg: Leg,
  legs: [Leg],
  step: Step,
  steps: [Step],
  db: State,
  learner: Learner,
  saved: Client,
) -> Bool {
  if leg.stage is :open {
    every session: Session {
      planner.is_clear(step.course, session, steps, learner.diary)
        == clashes_with_nothing(leg, session, legs, db, saved)
    }
  }
}

proof fn leg_among_clashes(
  leg: Leg,
  legs: [Leg],
  step: Step,
  steps: [Step],
  db: State,
  courses: Syllabus,
  saved: Client,
  today: Date,
) {
  require lookup.is_syllabus_of(courses, db), leg.shows(step, today)
  require planner.is_well_timed(step, steps, learners.of(db, courses, saved, today))
  require every other in steps { legs.any(it => it.shows(other, today)) }
  require every other in legs { steps.any(it => other.shows(it, today)) }
  claim agrees_on_clashes(leg, legs, step, steps, db, learners.of(db, courses, saved, today), saved)
  claim is_not_planned_to_clash(leg, legs, db, saved)

  diary = learners.of(db, courses, saved, today).diary
  follow_from_diary(diary, saved.bookings + saved.taken, db, saved)
}

proof fn leg_after_prerequisites(
  leg: Leg,
  legs: [Leg],
  step: Step,
  steps: [Step],
  db: State,
  courses: Syllabus,
  saved: Client,
  today: Date,
) {
  require lookup.is_syllabus_of(courses, db)
  require leg.shows(step, today), db.qualifications.row(leg.id) == step.course.details
  require planner.is_well_timed(step, steps, learners.of(db, courses, saved, today))
  require every other in steps { legs.any(it => it.shows(other, today)) }

  require agrees_on_clashes(
    leg,
    legs,
    step,
    steps,
    db,
    learners.of(db, courses, saved, today),
    saved,
  )

  // A course that's on the route has no equivalent among their holdings.
  require every other in steps { lacks(saved, other.course.id, db) }
  claim waits_for_courses_taken(leg, db, saved)
  claim misses_no_earlier_date(leg, legs, db, saved, today)
  claim ignores_no_good_booking(leg, legs, db, saved)
}

// An itinerary's fees cover just the places that its route's do.
pub proof fn same_cover(shown: Itinerary, route: Route, today: Date) {
  require shown.shows(route, today)
  require every step in route.steps {
    if step.is_booked { step.session is not none }
  }

  claim every place: Booking {
    covers(charges_of_legs(shown.legs), place, today)
      == covers(charges_of_steps(route.steps), place, today)
  }
}
