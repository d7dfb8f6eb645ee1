degC,ohms
-20,184.3
200,349.0
400,489.0
600,618.1
800,738.2
1000,849.0
