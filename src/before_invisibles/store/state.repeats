!D¢\û>m›˜¹FצƒIÿוי5‚dH)8'E7רג