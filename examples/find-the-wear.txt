# Send this after three-speed.txt.
build
wear direct light  # `wear secret` picks one without telling you.
motor 2500
load 400
shift forward band
shift forward direct  # This flares, and either of the clutches that changed could be the cause.
diagnose
shift forward low
shift forward band  # This is clean, which clears the band.
diagnose
shift direct low
quit
