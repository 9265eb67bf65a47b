# Preprints Near Your Work

An HTTP service that ranks a mathematics institute's new drafts for each researcher, by walking the citation graph outward from their own work.
