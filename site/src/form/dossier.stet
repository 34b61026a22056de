// The form as it's saved.
import json { Json }
import ./form { Form }

pub data Dossier is Json { form: Form }
