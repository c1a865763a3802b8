# Shaders to Prepare in Advance

A TCP server that collects first-use reports from playtests, and chooses which shaders each loading screen should prepare within its time allowance.
