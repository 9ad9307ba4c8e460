Applicant: Ann Example, passport P12345671
