# Part substitution across assemblies

An HTTP service that replaces components throughout nested parts lists, on the dates that use up
their old stock. It's being built from SPEC.md.
