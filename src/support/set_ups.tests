// The offices that scenes in more than one file start from. Today is day 0.
import ./office { Office }

// Amal has £700, and nothing is booked. Only English is part-time.
pub fn aiming_for_electrician() -> Office {
  office = Office()
  office.add_course("English", 200, 30, [0, 35, 70])
  office.add_course("Safety", 100, 5, [7, 21, 30, 42], pace: :full_time)
  office.add_course("Wiring", 300, 20, [10, 60], pace: :full_time)
  office.add_course("Exam", 50, 1, [30, 35, 85], needs: ["Wiring"], pace: :full_time)
  office.aim_for("Electrician", ["English", "Safety", "Exam"])
  office.add_job("Labourer", ["Safety"])
  office
}

// Amal has £400, aims for Labourer, and is booked on English from 22 February.
pub fn a_week_into_english() -> Office {
  office = Office(budget: 400)
  office.add_course("English", 200, 28, [-7, 35])
  office.add_course("Safety", 100, 5, [28, 70], needs: ["English"])
  office.add_course("Care", 300, 10, [14])
  office.aim_for("Labourer", ["Safety"])
  office.add_job("Carer", ["Care"])
  office.book("English", -7)
  office
}

// Removes Amal's occupation from that catalogue, and both of her courses.
pub fn remove_labourer_and_its_courses(office: Office) {
  office.remove_job("Labourer")
  for name in ["Safety", "English"] { office.remove_course(name) }
}
