# Feature dimmer

An HTTP service that tells overloaded web servers which optional features to switch off. It learns
what each one costs, and restores them cautiously.
