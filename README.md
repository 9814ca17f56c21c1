# Teeth for Every Gear

Chooses whole tooth counts for all of a gearbox's pairs together. So far it reads and checks a
designer's brief, such as examples/scooter.json.
