// The qualifications, in an order in which someone could take them all.
import ./catalogue { Qualification }

pub data Course { key id: Text, details: Qualification }

pub fn Course.needs(self, other: Course) -> Bool { @details.prerequisites.has(other.id) }

// No course is listed twice, and none needs itself or one that comes after it.
pub spec fn is_in_order(courses: [Course]) -> Bool {
  every i in 0..courses.size {
    every j in i..courses.size {
      not courses[i].needs(courses[j]) and (i == j or courses[i].id != courses[j].id)
    }
  }
}

// Each of these qualifications needs one of the others, or itself. So following their prerequisites
// never leads out of the group, and has to go round in a circle.
spec fn is_circular(group: Set<Text>, qualifications: Map<Text, Qualification>) -> Bool {
  group.size > 0 and every id in group {
    qualifications.get(id) is some(details) and details.prerequisites.any(it => group.has(it))
  }
}

pub type Syllabus { pub readonly courses: List<Course> }
  claim is_in_order(@courses)

// Returns none if some prerequisites go round in a circle.
pub fn Syllabus.of(qualifications: Map<Text, Qualification>) -> Syllabus? {
  // Only a circle is refused.
  claim if result is none {
    any group: Set<Text> { is_circular(group, qualifications) }
  }

  claim terminates

  // Otherwise just these qualifications are put in order, which no circle could be.
  claim if result is some(syllabus) {
    every id, details in qualifications { syllabus.courses.has(Course { id, details }) }
  }

  claim if result is some(syllabus) {
    every course in syllabus.courses { qualifications.get(course.id) == course.details }
  }

  var waiting = Set.of(qualifications.keys())
  var courses = List<Course>()
  while waiting.size > 0 {
    invariant is_in_order(courses)
    invariant every id in waiting { qualifications.has(id) }
    invariant every course in courses {
      qualifications.get(course.id) == course.details
        and not waiting.has(course.id)
        and is_ready(course.details, waiting)
    }

    invariant every id, details in qualifications {
      waiting.has(id) or courses.has(Course { id, details })
    }

    next = try first_ready(qualifications, waiting)
    _ = waiting.swap_remove(next.id)
    courses.push(next)
  }

  Syllabus { courses }
}

fn first_ready(qualifications: Map<Text, Qualification>, waiting: Set<Text>) -> Course? {
  for id, details in qualifications {
    if waiting.has(id) and is_ready(details, waiting) { return Course { id, details } }
  }

  none
}

fn is_ready(details: Qualification, waiting: Set<Text>) -> Bool {
  not details.prerequisites.any(id => waiting.has(id))
}
