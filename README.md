# Oscillator Margin Service

An HTTP service that tells whether a quartz crystal and an oscillator amplifier will start reliably, and whether the amplifier overdrives the crystal.
