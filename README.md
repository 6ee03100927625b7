# Offline charging card lists

An HTTP service that chooses which charging cards each station accepts while it's offline, and gets
blocked cards out of those small lists first.
