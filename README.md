# meetmask
A Stet package for repeating meetings, which turns rules such as "the last working Thursday" into a mask of days for any month.
