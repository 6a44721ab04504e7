# Close-Interval Survey Archive

An HTTP service that archives pipe-to-soil on/off readings by chainage. SPEC.md describes it.
