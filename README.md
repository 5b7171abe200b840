# Foundry Shell Coat Scheduler

An HTTP service that schedules a bronze foundry's shell dips, burnouts and pours.
