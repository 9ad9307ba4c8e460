Invoice 046454286 was paid twice.
