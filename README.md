# Family Soup Recipe Book

An HTTP service where a household edits recipes as flows of ingredients through steps.
