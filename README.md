# Spectrometer Night Queue

Plans a night on a shared magnetic resonance instrument.
