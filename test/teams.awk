# Prints 900 services in 75 teams of 12, with some calls between the teams.
BEGIN {
  for (i = 0; i < 900; i++) {
    print "services: service-" i
    team = i - i % 12
    print "service-" i " -> service-" team + (i * 5 + 1) % 12 ", service-" team + (i * 7 + 3) % 12
    if (i % 3 == 0) print "service-" i " -> service-" i % 5
    if (i % 4 == 0) print "service-" i " -> service-" (i * 37 + 11) % 900
  }
}
