Call back about the photo.
