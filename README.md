# Does the Folder Tell

Checks whether the document folders of a blinded trial's kits give away which are the placebo.
