# Buildings Among the Postholes

A command that searches an excavation's postholes for rectangular buildings.
