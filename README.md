# Could We Get Back In

An HTTP service that records how an organization's accounts unlock one another. SPEC.md describes it.
