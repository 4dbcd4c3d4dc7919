# destmap
A full-screen picker that maps the destination names on a partner's voice invoice to your own groups
of dialing prefixes.
