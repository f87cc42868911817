// The question that comes before anything is erased for good.
