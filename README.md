# Busiest Window Index

Finds the most and fewest minutes that a fume hood was open in any window of any length.
